.loss-line { overflow-wrap: anywhere }
