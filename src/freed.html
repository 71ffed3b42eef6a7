<style>
.freed .body { fill: #d9d9d9 } .freed .header { fill: #6b6b6b } .freed .outline { stroke: #6b6b6b }
.freed .type, .freed .id, .freed .status { fill: #fff }
.freed .name, .freed .value { fill: #4d4d4d }
</style>
