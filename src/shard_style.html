<style>
.shard_frame { fill: #fdf5dc; stroke: #c49a2c; stroke-width: 2 }
.shard_caption { font-size: 11px; fill: #75560b }
.tray { fill: #f3f7fd; stroke: #8fa9d0 }
.platform { font-size: 11px; fill: #3b5b8c; text-anchor: middle }
</style>
