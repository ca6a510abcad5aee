@import "stet/look";

@palette { color: #3aa6c2 }

#pool { display: block; width: 100%; height: 100dvh }
