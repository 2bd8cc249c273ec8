# Commentary That Waits for Play

An HTTP service that releases cricket commentary in step with each language's delayed broadcast.
