@import "stet/look";

@palette { color: #e8a04c; gray: warm }

canvas { display: block; width: 100%; height: 100dvh }
