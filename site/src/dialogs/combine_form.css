label { display: flex; align-items: center; gap: 0.8rem; max-width: none; cursor: pointer }
label input { margin: 0 }
