# Live show with local breaks
A live audio broker that copies one show to all its listeners, and fills each break with clips that suit each of them.
