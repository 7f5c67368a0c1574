.shield { position: fixed; z-index: 3; width: 4rem; height: 4rem; translate: -50% -50%; touch-action: manipulation; user-select: none }
