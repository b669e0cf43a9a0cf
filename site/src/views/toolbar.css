.toolbar { container-type: inline-size; }

/* Without these icons, the buttons fit one line on a phone. */
@container (max-width: 27rem) {
  .toolbar > :global(button:not(.icon, [aria-haspopup]) > svg) { display: none; }
  .toolbar > :global(button:not(.icon)) { padding-inline: 0.1875rem; }
}
