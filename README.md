# Which Cross Comes Next

A millet breeder's adviser, as a web page with no server. SPEC.md has the brief.
