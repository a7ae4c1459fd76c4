.ice { fill: none; stroke-linecap: round; }
.stem { stroke: white; }
.feather { stroke: #dcefff; }
.barb { stroke: #c4e2ffcc; stroke-linecap: butt; }
