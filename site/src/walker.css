.ring { fill: #5a3a1c33; stroke: transparent; stroke-width: 3; transition: stroke .15s }
.ring.alongside { stroke: #c23b2c }
.legs { stroke: #2d2a3a; stroke-width: 5; stroke-linecap: round }
.coat { fill: #c23b2c }
.old-hand .coat { fill: #35507a }
.beard { fill: #fff }
.head { fill: #dba57c }
.hat { fill: #2d2a3a }
.feather { fill: none; stroke: #fff; stroke-width: 4; stroke-linecap: round }
.in-hand { transform-box: fill-box; transform-origin: center; animation: pocket .5s ease-out }

@keyframes pocket { from { transform: translateY(-40px) scale(2.4) } }
