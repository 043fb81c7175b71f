# Kiln Shelf Loader
A full-screen terminal program that plans how to load a kiln with glazed pots.
