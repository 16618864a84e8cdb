# Wedding Plate Guarantees

An HTTP service that counts the meals at a wedding against the plates guaranteed to its caterers.
