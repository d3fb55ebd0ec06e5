.pastry {
  flex: none;
  width: 2.5rem;
  overflow: visible;
  stroke: #6b3a14;
  stroke-linejoin: round;
  stroke-linecap: round;
}

.pale { fill: #f0c070 }
.golden { fill: #dfa049 }
.brown { fill: #bf7430 }
.cream { fill: #fff8ea }
.lemon { fill: #ffe25c }
.rose { fill: #f08fa8 }
.chocolate { fill: #5a2f1b }
.cut { fill: none; stroke: #fdf0d0; stroke-width: 2.2 }
.crease { fill: none; stroke: #b9823c }
.filling { fill: none; stroke: #8a4a1c; stroke-width: 2 }
.shine { fill: none; stroke: #fff8; stroke-width: 1.4 }
