<style>
.tray { fill: #f3f7fd; stroke: #8fa9d0 }
.platform { font-size: 11px; fill: #3b5b8c; text-anchor: middle }
</style>
