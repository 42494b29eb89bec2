.stage {
  position: relative;
  height: clamp(250px, 100dvh - 490px, 340px);
  overflow: hidden;
  border: 2px solid var(--brass);
  border-radius: 10px;
  box-shadow: 0 6px 18px #0006;
}

.troupe { position: absolute; inset: auto 3% 8px 23%; display: flex; justify-content: space-around; gap: 1% }
.performer { flex: 0 1 clamp(100px, 14dvh, 122px); min-width: 0 }

@media (max-width: 640px) {
  .stage { height: 236px }
  .troupe { inset-inline: 1% }
}
