.controls { display: flex; flex-wrap: wrap; align-items: center; gap: 0.5rem 0.7rem; padding-block: 0.5rem }
label { flex: 100 1 11rem; gap: 0; font-weight: 400 }
input { width: 100%; margin: 0 }
