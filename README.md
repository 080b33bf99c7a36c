# Two Sketches at a Time

An HTTP service in which a designer posts rounds of sketches, and her colleagues choose between them two at a time.
