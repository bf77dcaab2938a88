<!doctype html>
<html lang="en">
<head>
  <meta charset="utf-8">
  <meta name="viewport" content="width=device-width, initial-scale=1">
  <title>Independent Reviewer Finder</title>
  <meta name="description" content="Choose three security reviewers who cover a change and have no recent ties to its authors or each other.">
  %SCRIPTS%
  %STYLES%
</head>
<body></body>
</html>
