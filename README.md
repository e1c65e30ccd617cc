# timelines
Draws how several values changed over time, as aligned text traces.
