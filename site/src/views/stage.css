.stage {
  position: relative;
  height: clamp(250px, 100dvh - 490px, 340px);
  overflow: hidden;
  border: 2px solid var(--brass);
  border-radius: 10px;
  box-shadow: 0 6px 18px #0006;
}

.troupe { position: absolute; inset: auto 3% 8px 23%; display: flex; justify-content: space-around; gap: 1% }
.performer {
  position: relative;
  display: block;
  flex: 0 1 clamp(100px, 14dvh, 122px);
  min-width: 0;
  padding: 0;
  border-radius: 14px;
  transition: background 150ms, translate 150ms;
}

.performer:disabled { opacity: 1; cursor: default }
.performer:enabled { background: #6fdcc655; box-shadow: 0 0 0 2px #17504c }
.performer:hover:enabled, .performer.lead { background: #6fdcc6cc }
.performer.lead { translate: 0 -8px }

.preview {
  position: absolute;
  top: -13px;
  left: 50%;
  translate: -50%;
  padding: 0 9px;
  border-radius: 99px;
  background: #103536;
  color: #e9fbf5;
  font: 700 15px/1.6 var(--font-heading);
  white-space: nowrap;
}

@media (max-width: 640px) {
  .stage { height: 236px }
  .troupe { inset-inline: 1% }
}
