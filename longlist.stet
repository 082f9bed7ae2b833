// The scroll model of a long list, for a viewer that draws only the rows on screen.
