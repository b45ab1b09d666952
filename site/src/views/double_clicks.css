.cover { position: fixed; z-index: 1; width: 80px; height: 80px; translate: -50% -50% }
