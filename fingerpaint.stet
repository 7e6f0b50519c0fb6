// Finger paint that smears, for a game that keeps the touch input and the screen.
