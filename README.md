# Snow Pit Stability Reader

An HTTP service that stores observers' snow pits, and finds the layer of each that's most likely to fail.
