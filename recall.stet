// Finds the latest day to recall lent shares, so that they're back by a proxy vote's record date.
