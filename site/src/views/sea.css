.sea { display: block; width: 100%; height: 100%; cursor: grab; touch-action: none; }
.sea:active { cursor: grabbing; }
