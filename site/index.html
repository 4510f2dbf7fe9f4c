<!doctype html>
<html lang="en">
<head>
  <meta charset="utf-8">
  <meta name="viewport" content="width=device-width, initial-scale=1">
  <title>New Reports, Open Repairs</title>
  <meta name="description" content="A housing repairs desk that pairs new complaints with repair jobs by following the pipes and circuits of the building.">
  %SCRIPTS%
  %STYLES%
</head>
<body></body>
</html>
