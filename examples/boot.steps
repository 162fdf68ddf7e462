# What the television does before it shows its first screen.
write settings
walk screen 2
