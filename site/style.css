@import "stet/look";

@palette { color: #f0b840 }

.house { display: block; width: 100%; height: 100dvh; fill-rule: evenodd }
