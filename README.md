# layers
A Stet package that loads layered config files from one root folder, and remembers where each value
came from.
