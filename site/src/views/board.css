.board { outline: none; user-select: none; -webkit-user-select: none }

/* Where the controls are beside the picture, it stays in sight as they scroll. */
@media (orientation: landscape) {
  .board { position: sticky; top: 8px }
}
