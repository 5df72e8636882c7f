# Booklet Page Plan

An HTTP service where editors and sales staff plan the pages of one folded booklet.
