/* Letters are otherwise fitted to the screen's pixels, which makes them wider at some sizes. */
.stage { display: block; width: 100%; user-select: none; text-rendering: geometricPrecision }
.scene { animation: fade-in 700ms }

@keyframes fade-in { from { opacity: 0 } }
