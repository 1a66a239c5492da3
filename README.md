# counterflow
An emulator of a counterflow pipeline, in which instructions climb while results descend.
