<!doctype html>
<html lang="en">
<head>
  <meta charset="utf-8">
  <meta name="viewport" content="width=device-width, initial-scale=1">
  <meta name="description" content="Plan compartments round the things in a drawer, and print full-size templates for slotted dividers.">
  <title>Drawer Divider Maker</title>
  %SCRIPTS%
  %STYLES%
</head>
<body></body>
</html>
