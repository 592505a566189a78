.app { display: grid; grid-template: auto minmax(0, 1fr) / minmax(0, 1fr); height: 100dvh }

main { display: grid; grid-template: minmax(0, 1fr) / minmax(0, 1fr) auto }

@media (max-width: 800px) and (orientation: portrait) {
  main { grid-template: minmax(0, 1fr) minmax(0, 1fr) / minmax(0, 1fr) }
}
