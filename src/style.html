<style>
text { font: 13px "DejaVu Sans Mono", Menlo, Consolas, monospace; fill: #1f2933; white-space: pre }
.page { fill: #fff }
.rule { fill: #e1e6ec }
.heading { font-size: 16px; font-weight: bold }
.note { font-size: 12px; fill: #52606d }
.body { fill: #fff }
.header { fill: #e9edf1 }
.outline { fill: none; stroke: #7b8794; stroke-width: 1.25 }
.type { font-weight: bold }
.id, .status, .tag { font-size: 11px; fill: #52606d }
.value, .status, .tag { text-anchor: end }
.status { font-weight: bold; fill: #0b6b3a }
.name { fill: #52606d }
.highlight { fill: #ffe58a }
.changed .name, .changed .value { font-weight: bold; fill: #7a3100 }
.retyped .type, .retyped .status { fill: #7a3100 }
.removed .name { text-decoration: line-through }
.dangling .value { font-weight: bold; fill: #c81e1e }
.chain .header { fill: #d6e8ff } .chain .outline { stroke: #3b78c4 }
.ring .header { fill: #e9dcff } .ring .outline { stroke: #8155c9 }
.tree .header { fill: #d3f2dc } .tree .outline { stroke: #35915a }
.graph .header { fill: #ebe1d5 } .graph .outline { stroke: #94744d }
.variable .body { fill: #f1f3f9 } .variable .outline { stroke: #7482b3 }
.variable .name { font-weight: bold; fill: #2f3c73 }
.unreachable .body { fill: #fff6f6 } .unreachable .header { fill: #ffd6d6 }
.unreachable .outline { stroke: #c81e1e; stroke-width: 1.75; stroke-dasharray: 6 4 }
.unreachable .status { fill: #b01515 }
.key.changed .header { fill: #ffe58a } .key.changed .outline { stroke: #e86a00 }
.arrow { color: #3e4c59; fill: currentColor }
.arrow path { fill: none; stroke: currentColor; stroke-width: 1.5 }
.arrow.from_variable { color: #7482b3 }
.arrow.lost { color: #d98080 } .arrow.lost path { stroke-dasharray: 5 3 }
.arrow.changed { color: #e86a00 } .arrow.changed path { stroke-width: 2.75 }
</style>
