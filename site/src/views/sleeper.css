.bedstead { fill: none; stroke: #a8693c; stroke-width: 10 }
.brass { fill: #f0b840 }
.linen { fill: #d9cdb8 }
.pillow { fill: #fcf1d8 }
.skin { fill: #f7c4a0 }
.nose { fill: #ee8f7c }
.flannel { fill: #62aef0 }
.mouth { fill: #612f49 }
.eyes, .zeds { fill: none; stroke-linecap: round; stroke-linejoin: round }
.eyes { stroke: #231c33; stroke-width: 3 }
.zeds { stroke: #fcf1d8; stroke-width: 2.5 }
