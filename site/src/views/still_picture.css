/* A press on the picture goes to the board behind it, as a press on the sand. */
canvas { pointer-events: none }
