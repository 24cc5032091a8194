.key { display: flex; flex-wrap: wrap; gap: 0 0.8rem; margin: 0; padding: 0; font-size: 0.8rem; list-style: none; }
.key li { margin: 0; }
.key i { display: inline-block; width: 0.7rem; height: 0.7rem; margin-right: 0.3rem; border-radius: 2px; }
