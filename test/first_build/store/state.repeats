φ8v:N™RaΙ™Φo+εΈίύ­+Iχτέ ›{¨ι΄ƒ{·h