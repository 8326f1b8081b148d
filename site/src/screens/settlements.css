.settlements { display: grid; gap: 0.75rem; padding: 0; list-style: none }
.panel { display: flex; flex-wrap: wrap; align-items: center; gap: 0.6rem 1.25rem }
.about { flex: 0 1 16rem }
.about h3 { font-size: 1.15rem }
.pictures { display: flex; flex: 1 1 12rem; flex-wrap: wrap }
.progress { display: flex; gap: 0.4rem }
