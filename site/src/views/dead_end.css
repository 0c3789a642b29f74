/* A remedy may name every wine, which takes several lines on a phone. */
.remedies button { height: auto; min-height: 2.25rem; padding-block: 0.4rem; white-space: normal }
