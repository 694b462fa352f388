// Advances a redeveloping harbor district a quarter at a time, and records who has to move and why.
