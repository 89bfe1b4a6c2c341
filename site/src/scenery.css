.cobble { fill: #e0c79c; stroke: #e0c79c; stroke-width: 6; stroke-linejoin: round }
.sea { fill: #2f7f93 }
.wave { fill: none; stroke: #6fb3bf; stroke-width: 2; stroke-linecap: round }
.quay { stroke: #b3a184; stroke-width: 14 }
.quay-joints { stroke: #8d7c62; stroke-width: 14; stroke-dasharray: 2 44 }
.pier { stroke: #a06f42; stroke-width: 52 }
.planks { stroke: #7a4f2b; stroke-width: 52; stroke-dasharray: 1.5 9 }
.street { stroke: #f1e2c0; stroke-width: 52 }
.curb { fill: none; stroke: #c4a573; stroke-width: 88 }
.promenade { fill: none; stroke: #f1e2c0; stroke-width: 82 }
.route { fill: none; stroke: #c4a573; stroke-width: 3; stroke-dasharray: 1 13; stroke-linecap: round }
.oranges { stroke: #f59f2d; stroke-width: 8; stroke-linecap: round }
.barrels { fill: #b07c48; stroke: #6b4426; stroke-width: 2 }
