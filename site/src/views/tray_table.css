.bake { display: inline-flex; align-items: center; gap: .6rem; vertical-align: middle }
.chosen { display: block }
