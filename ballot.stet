// # Reproducible order drawings
// Draws the order of the candidates on a ballot, so that anyone can repeat the draw.

pub module

must be proved
