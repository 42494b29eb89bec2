.stage {
  --stage-height: clamp(250px, 100dvh - 496px, 350px);
  position: relative;
  height: var(--stage-height);
  overflow: hidden;
  border: 2px solid var(--brass);
  border-radius: 10px;
  box-shadow: 0 6px 18px #0006;
}

.stage :global(.purse) { position: absolute; top: 0; right: 0; border-width: 0 0 2px 2px; border-radius: 0 0 0 10px }

.troupe { position: absolute; inset: auto 3% 8px 23%; display: flex; justify-content: space-around; gap: 1% }
.performer {
  position: relative;
  display: block;
  flex: 0 1 calc(var(--stage-height) * 0.36);
  min-width: 0;
  padding: 0;
  border-radius: 14px;
  transition: background 150ms, translate 150ms;
}

.performer:disabled { opacity: 1; cursor: default }
.performer:enabled { background: #6fdcc655; box-shadow: 0 0 0 2px var(--secret-deep) }
.performer:hover:enabled, .performer.lead { background: #6fdcc6cc }
.performer.lead { translate: 0 -8px }

.preview {
  position: absolute;
  top: -13px;
  left: 50%;
  translate: -50%;
  padding: 0 9px;
  border-radius: 99px;
  background: var(--secret-deepest);
  color: var(--trick-ink);
  font: 700 15px/1.6 var(--font-heading);
  white-space: nowrap;
}

@media (max-width: 640px) {
  .stage { order: -2; height: 236px }
  .preview { padding: 0 6px; font-size: 13px }
  .troupe { inset-inline: 1% }
}
