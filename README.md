# tuplemap
An ordered map for Stet whose keys have several parts. SPEC.md says what it has to do.
