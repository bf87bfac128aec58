.stage { width: 100%; height: 100%; overflow: visible; cursor: grab; touch-action: none }
.stage.held { cursor: grabbing }
