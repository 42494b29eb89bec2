.confetti { position: absolute; inset: 0; pointer-events: none }
i { position: absolute; top: -20px; width: 9px; height: 14px; animation: flutter ease-in }

@keyframes flutter {
  to { translate: 30px calc(var(--stage-height) + 40px); rotate: 1 1 0.6 900deg }
}
