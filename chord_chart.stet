// Reads a typed chord chart, unfolds it into played bars, and rewrites it in another key or as
// numbers.
