<!doctype html>
<html lang="en">
<head>
  <meta charset="utf-8">
  <meta name="viewport" content="width=device-width, initial-scale=1">
  <title>The Singing Saw</title>
  <meta name="description" content="Bend a handsaw into an S, and chase its sweet spot with a bow to keep a ghostly note alive.">
  %SCRIPTS%
  %STYLES%
</head>
<body></body>
</html>
