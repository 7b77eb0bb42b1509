/* A marker has no text. This has its lines worked out again when the picture is resized. */
marker { font-size: calc(1cqw + 1cqh); }
