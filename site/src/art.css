/* Each outline is traced around the painted part of its picture, in public/art. */

.outline-seahorse {
  clip-path: polygon(
    44% 4%, 50% 8%, 56% 4%, 60% 12%, 66% 13%, 64% 39%, 68% 41%, 76% 39%, 78% 47%, 75% 59%,
    65% 62%, 61% 88%, 51% 96%, 41% 95%, 35% 87%, 36% 79%, 45% 72%, 34% 57%, 34% 48%, 40% 37%,
    33% 34%, 20% 38%, 16% 34%, 18% 29%, 32% 22%
  );
}

.outline-wreck {
  clip-path: polygon(
    60% 13%, 66% 21%, 72% 21%, 66% 29%, 72% 47%, 92% 44%, 82% 76%, 93% 86%, 8% 87%, 14% 80%,
    15% 70%, 8% 62%, 20% 57%, 18% 44%, 26% 40%, 26% 28%, 36% 26%, 41% 37%, 52% 36%, 56% 50%,
    64% 47%, 61% 31%, 53% 27%, 59% 21%
  );
}

.outline-octopus {
  clip-path: polygon(
    45% 9%, 61% 10%, 73% 20%, 76% 36%, 70% 54%, 74% 60%, 79% 58%, 83% 51%, 91% 51%, 95% 55%,
    94% 64%, 83% 72%, 84% 81%, 80% 88%, 68% 88%, 56% 77%, 50% 92%, 46% 91%, 40% 82%, 32% 88%,
    20% 88%, 16% 81%, 17% 72%, 5% 62%, 5% 55%, 11% 50%, 17% 51%, 23% 60%, 29% 57%, 30% 51%,
    24% 37%, 25% 24%, 32% 14%
  );
}

.outline-nudibranch {
  clip-path: polygon(
    22% 25%, 29% 27%, 36% 25%, 44% 31%, 46% 35%, 42% 42%, 46% 46%, 64% 45%, 68% 26%, 74% 27%,
    79% 39%, 85% 29%, 90% 29%, 91% 35%, 87% 50%, 95% 66%, 95% 72%, 89% 76%, 54% 79%, 25% 78%,
    5% 73%, 21% 50%, 11% 33%, 18% 31%
  );
}

.outline-manta {
  clip-path: polygon(
    41% 12%, 45% 14%, 44% 20%, 48% 24%, 54% 24%, 55% 14%, 60% 13%, 64% 24%, 83% 36%, 98% 56%,
    74% 57%, 53% 72%, 60% 93%, 58% 96%, 50% 86%, 47% 73%, 33% 61%, 20% 56%, 2% 56%, 17% 36%,
    36% 24%
  );
}

.outline-turtle {
  clip-path: polygon(
    41% 26%, 57% 28%, 71% 38%, 81% 34%, 89% 35%, 96% 42%, 91% 52%, 69% 62%, 66% 74%, 58% 83%,
    43% 90%, 40% 89%, 46% 71%, 44% 67%, 31% 66%, 20% 74%, 7% 75%, 14% 63%, 10% 56%, 18% 38%,
    27% 30%
  );
}

.outline-clownfish {
  clip-path: polygon(
    49% 22%, 60% 23%, 84% 35%, 95% 50%, 89% 61%, 75% 71%, 48% 76%, 42% 74%, 22% 57%, 10% 66%,
    5% 53%, 10% 34%, 22% 43%, 41% 25%
  );
}

.outline-jellyfish {
  clip-path: polygon(
    45% 10%, 61% 12%, 71% 17%, 81% 30%, 84% 44%, 76% 56%, 75% 81%, 68% 80%, 63% 89%, 56% 89%,
    51% 95%, 47% 94%, 45% 86%, 37% 89%, 32% 80%, 25% 81%, 24% 56%, 16% 47%, 24% 22%, 34% 14%
  );
}
