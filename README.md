# ballot

A Stet package that draws the order of the candidates on a ballot from a configuration record, so
that any observer who holds the record can repeat the draw.
