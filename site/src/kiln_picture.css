.kiln { display: block; width: 100%; height: auto }
.brick { fill: light-dark(#e3cba8, #5c4838) }
.mortar { fill: none; stroke: light-dark(#cdb08a, #3d2f25); stroke-width: 2 }
.chamber { fill: light-dark(#fcf8f0, #231c18); stroke: light-dark(#cdb08a, #3d2f25); stroke-width: 2 }
.hot .chamber { fill: light-dark(#ffd9a0, #5a2408); filter: drop-shadow(0 0 14px #ff7a1a) }
.slab { fill: light-dark(#8d8176, #a3978b) }
.prop { stroke: light-dark(#b9ada0, #756a60); stroke-width: 7 }

.tag { pointer-events: none }
.tag rect { fill: #fffdf8; stroke: #0005 }
.tag text { fill: #3a2f28; font-size: 11.5px; font-weight: 600; text-anchor: middle }
.tag.mine rect { fill: #2b211b; stroke: #fff }
.tag.mine text { fill: #fff }
