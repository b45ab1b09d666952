.readings { fill: none; stroke: #8290a6; stroke-width: 1 }
.running-average { fill: none; stroke: white; stroke-width: 2.2 }
.so-far { --tone: white }
