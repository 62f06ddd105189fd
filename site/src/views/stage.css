.stage { display: block; width: 100%; user-select: none }
.scene { animation: fade-in 700ms }

@keyframes fade-in { from { opacity: 0 } }
