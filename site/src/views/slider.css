/* The thumb's middle lines up with the charts, so the track overhangs them by half a thumb. */
input { width: calc(100% + 16px); max-width: none; margin: 0 -8px; }
span:last-child { text-align: start; }
