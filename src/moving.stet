// Undoing a slip in placing someone, by moving what they asked to the company that they're in now.
