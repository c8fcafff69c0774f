<style>
text { font: 12px "DejaVu Sans Mono", Menlo, Consolas, monospace; fill: #1f2937 }
.heading { font-size: 20px; font-weight: bold }
.centered, .failure, .number { text-anchor: middle }
.caption { font-size: 11px; fill: #3b5b8c }
.failure { font-size: 11px; font-weight: bold; fill: #c01c28 }
.number { font-size: 9px; fill: #64748b }
.frame { fill: #e9f0fa; stroke: #c5d5ec }
.card { fill: #fff; stroke: #a9b4c4 }
.card.alarm { fill: #fff1f1; stroke: #d92d3a; stroke-width: 1.5 }
.rail { fill: none; stroke: #8793a5; stroke-width: 2 }
.terminal { fill: #475569 }
.arrow { fill: none; stroke: #9333ea; stroke-width: 1.4 }
.arrow.per_platform { stroke-dasharray: 5 3 }
.arrowhead { fill: #9333ea }
.arrow:hover { stroke-width: 3 }
.mark { fill: none; stroke: #fff; stroke-width: 1.6; stroke-linecap: round; stroke-linejoin: round }
.passed { fill: #1f9d55 }
.failed { fill: #d92d3a }
.running { fill: #2474e0 }
.pending { fill: #dd9712 }
.skipped { fill: #aab3c0 }
.canceled { fill: #525b69 }
</style>
