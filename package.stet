stet 55

limits
  may read anything
