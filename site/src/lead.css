.lead { cursor: help }
