# fragments
Rebuilds one long sequence from fragments that arrive at arbitrary offsets.
